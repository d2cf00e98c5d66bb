# Notes

## Open questions
- **Which model?** SPEC.md asks for "a stated simplified model" and names none. README.md states the one chosen here. It isn't CNOSSOS-EU or any other statutory method.
- **Whose walls does a flat have?** A flat may face only the courtyard of a building whose front is loud. So the caller lists the listening points of each home, and can give a flat its own or all of its building's.
- **What is a listening point inside a building?** It may be on a party wall, or be a front wall's point that slipped indoors. Skipping the second would put a home in too quiet a band, so both are refused, and the caller can ask beforehand.

## Rules that must always hold
1. Sources add up as sound energy, in whatever order they're listed.
2. Adding a source never lowers a level.
3. A barrier or a building gets credit only where it interrupts the path from source to listener.
4. Each home is counted in exactly one band, chosen by its loudest outside wall.
5. The streets that are blamed are the loudest ones, and each one's breakdown adds up to its level.
6. Bad data is refused with the record at fault. It never crashes the mapping job or turns into a level.
