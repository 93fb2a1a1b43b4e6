// Lemmas about a name that's part of a longer text.

pub proof fn survives_wrapping(before: [u8], text: [u8], after: [u8], name: [u8]) {
  require text.contains(name)
  claim (before + text + after).contains(name)

  prove every at in 0..=text.size {
    if appears_at(text, name, at) { appears_at(before + text + after, name, before.size + at) }
  }
}

pub proof fn survives_joining(parts: [[u8]], separator: [u8], at: Size, name: [u8]) {
  require at < parts.size, parts[at].contains(name)
  claim parts.join(separator).contains(name)

  if parts.size > 1 {
    (others, last) = (parts[..parts.size - 1], parts[parts.size - 1])
    if at < others.size {
      survives_joining(others, separator, at, name)
      survives_wrapping([], others.join(separator), separator + last, name)
    } else {
      survives_wrapping(others.join(separator) + separator, last, [], name)
    }
  }
}
