expect series([], "or") == ""
expect series(["a"], "or") == "a"
expect series(["a", "b"], "or") == "a or b"
expect series(["a", "b", "c"], "and") == "a, b and c"
