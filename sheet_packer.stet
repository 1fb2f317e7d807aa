// Arranges the flattened pieces of a model on square texture sheets.
