// How close someone is to the reader, nearest first. Only the first three circles count.
pub table Circle     | distance: Int {
  you                | 0
  trusted            | 1
  trusted_by_friends | 2
  outside            | 3
}
