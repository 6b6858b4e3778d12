
2960615924 9355 13 2 5538
