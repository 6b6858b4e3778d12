
257999854 10107 13 2 5542
