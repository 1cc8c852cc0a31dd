// The requests and controls that many tests send, in hex.
import ./hex

// ## Requests, without their first byte, which has the sequence number

// Polls for binary events without their times.
pub const poll = "01 02 01 06"

pub const clear_restart = "02 50 01 00 07 07 00"

// Reads gate 1's opening, as 16 bits with no flags.
pub const read_opening = "01 1e 04 00 03 03"

// ## Controls, without their last byte, which is the status
//
// Gates count from 1, as they do at the console.

// Sets a gate's analog output.
pub fn set_gate(gate: Int, tenths_of_a_percent: Int) -> Text {
  "29 02 17 01 {hex.text([u8(gate - 1)])} {hex.text(u16(tenths_of_a_percent).le_bytes())}"
}

pub const gate_1_to_5: Text = set_gate(1, 50)
pub const gate_1_to_50: Text = set_gate(1, 500)
pub const gate_2_to_10: Text = set_gate(2, 100)
pub const gate_2_to_50: Text = set_gate(2, 500)

pub type Button = open | close | stop

// Pulses one of a gate's binary outputs.
pub fn press(gate: Int, button: Button) -> Text {
  "0c 01 17 01 {hex.text([u8(3 * (gate - 1) + Int(button))])} 01 01" + " 00".repeat(8)
}

expect gate_2_to_50 == "29 02 17 01 01 f4 01"
expect press(2, :stop) == "0c 01 17 01 05 01 01 00 00 00 00 00 00 00 00"
