// Turns two microphones' samples into speaking turns.
