test named_by {
  '0' => none
  '1' => some(0)
  '4' => some(3)
  '5' => none
  'a' => none
}
