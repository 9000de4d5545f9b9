# recurrence
A Stet package that takes a dynamic programming recurrence, described once, and gives its best solution, its count of solutions, ranked runners-up and the best solution through any choice.
