expect Side.opposite.then(:opposite) == :same
expect Side.same.then(:opposite) == :opposite
expect Side.opposite.inverse() == :opposite
