// A saved motif begins with a comment that has a checksum of the rest, which tells whether it's
// been edited. That takes no second file, so the two can't get out of step.
import crc

pub fn add_to(text: Str) -> Text { "{comment_for(text)}\n{text}" }

pub fn is_unbroken(contents: [u8]) -> Bool {
  contents.cut('\n') is (comment, some(rest)) and comment == comment_for(rest).bytes
}

fn comment_for(text: [u8]) -> Text {
  "# --nearest won't replace this file once it's edited. Checksum: {crc.crc64(0, text).hex(16)}"
}

// If this line changed, every motif that's been saved would be taken for an edited one.
expect add_to("123456789")
  == "# --nearest won't replace this file once it's edited. Checksum: 995dc9bbdf1939fa\n123456789"

test "a change to any one byte breaks the seal" (text: Text, at: Size, byte: u8) {
  sealed = add_to(text)
  var changed = copy sealed.bytes
  changed[at % sealed.size] = byte
  expect is_unbroken(sealed) and is_unbroken(changed) == (changed == sealed.bytes)
}
