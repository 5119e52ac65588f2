// Turns edges that state relative facts into node values, or finds a loop that contradicts itself.

pub module
