// Finds the consecutive stretch of items with the best average, among those of at least some width.

pub module

import ./search/input
import ./search/stretch

pub type Item = input.Item
pub type Problem = input.Problem
pub type Stretch = stretch.Stretch
