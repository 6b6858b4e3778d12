
2400330381 8615 11 2 5414
