# labels
Turns edges that state relative facts, such as same or opposite, offsets or ratios, into node
values, or returns a short loop that contradicts itself.
