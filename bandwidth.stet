// Admits calls by reserving bandwidth on every link of their path, or on none.

pub module
