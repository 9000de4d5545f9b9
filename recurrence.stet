// Takes a dynamic programming recurrence, described once, and answers several questions about it.

pub module
