// Estimates the noise that reaches building fronts from roads and tram lines.

import ./src/decibels

pub type Level = decibels.Level
