// The two sides of a stage, which are also those of a plan and of a declaration.

pub type Side = input | output

pub fn Side.opposite(self) -> Side {
  if self is :input { :output } else { :input }
}
