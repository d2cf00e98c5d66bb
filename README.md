# Street Noise Breakdown

A library for C that estimates the noise reaching building fronts from roads and tram lines.
