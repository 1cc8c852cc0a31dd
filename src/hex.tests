// Lets tests write bytes as a protocol analyzer shows them, such as "05 64".
import codec

pub fn bytes(text: Str) -> List<u8> {
  codec.from_hex(text.replace(" ", "")) else panic("that isn't hex")
}

pub fn text(input: [u8]) -> Text { input.map(byte => codec.hex([byte])).join(" ") }
