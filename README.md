# rewrite
Stack-safe folds, unfolds and rewriting strategies for any recursive type.
