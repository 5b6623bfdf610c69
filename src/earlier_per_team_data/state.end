
3989531841 18473 34 2 5165
