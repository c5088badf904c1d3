// Lemmas about a firing's spans.
part of firing

proof fn area_grows(first: Int, last: Int, length: Int, earlier: Int, later: Int) {
  require first >= 0, last >= 0, 0 < earlier <= later <= length
  claim scaled_growth(first, last, length, earlier) / (7200 * length)
    <= scaled_growth(first, last, length, later) / (7200 * length)

  spec rate = first * (2 * length - earlier - later) + last * (earlier + later)
  prove rate >= 0
  prove scaled_growth(first, last, length, later) - scaled_growth(first, last, length, earlier)
    == rate * (later - earlier)
  prove scaled_growth(first, last, length, earlier) <= scaled_growth(first, last, length, later)
}
