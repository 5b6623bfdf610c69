
1660971217 46422 89 2 5005
