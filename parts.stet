// Reads indented parts reports into shared assemblies, and writes them back.

pub module
