import ./layout_file

// The head is a to t, which is 9 bytes.
const fields = "record r\na: u8\nb: u16le\nl: u16le[2]\nt: bytes 2\nv: u8[a]\nz: u8"

fn needs(line: Str) -> Text {
  layout = layout_file.parse("{fields}\n{line}\nrequire a in 1")[0]
  needs_of(layout.rules[0].test, layout.sizing.head_size)
    .map(need => match need {
      :bytes(part) => "{part.at}+{part.size}"
      :first_size => "size"
    })
    .join(" ")
}

test needs {
  "require b in 1"           => "1+2"
  "require l in 1"           => "3+4"
  "require v in 1"           => "size"
  "m: marker 01"             => "size"
  "require abs(a - 1) < b"   => "0+1 1+2"
  "require a == 1 or z == 1" => "0+1 size"
  "require z == sum8(b..t)"  => "size 1+8"
  "require a == sum8(t..v)"  => "0+1 7+2 size"
  "require a == sum8(v..z)"  => "0+1 size"
}
