# Indented parts lists
A library for C++ that reads indented parts reports into shared assemblies, tells per-parent
quantities from totals, and writes the structure back, expanded or abbreviated.
