
3724604666 7882 15 2 4345
