// Makes a list whose memory the system has to provide now, and not in the middle of a run.
// `List.filled` won't do, since it leaves a list of zeros untouched until it's used.
internal fn resident_list<T: Plain>(size: Size, blank: T) -> List<T> {
  claim result.size == size and every item in result { identical(item, blank) }

  List.filled_by(size, _ => blank)
}
