// How many bytes a try at sending a piece takes on a link, in both directions. The program can't
// see TLS or packets, so each figure is meant to be above the truth.
import json
import ./picture { Label }

// The longest reply that's read. The office's own is tiny, but a gateway may send an error page.
pub const max_reply_head = 4096
pub const max_reply_body = 16_384
pub const max_reply = max_reply_head + max_reply_body

// The client hangs up on a longer or a garbled reply, but what's on its way still crosses the link.
// TCP keeps that within the laptop's receive buffer, which starts at about a quarter of this.
pub const max_overrun = 524_288

// What a satellite try needs to have left over, in case its reply overruns.
pub const overrun_room = in_packets(max_overrun)

// The link's URL and the token together.
pub const max_settings_bytes = 2048

// The request line and the headers, apart from the settings and the names.
const request_frame = 512

// A name lookup, and opening and closing a TCP connection.
pub const connecting = 1024

// A TLS handshake, with a long chain of certificates.
const handshake = 12_288

// Packet headers, acknowledgments and TLS records add up to about 7.5%.
pub fn in_packets(bytes: Size) -> Size { bytes + bytes.ceil_div(12) }

// Percent-encoding may triple the names.
pub fn request_head(claim_id: Str, label: Label) -> Size {
  request_frame
    + max_settings_bytes
    + 3 * (claim_id.size + label.file.size + json.encode(label.shows).size)
}

// The client doesn't say how a body was split into chunks. At worst, each byte had its own, with as
// much framing and padding as the client puts up with. test/metered_bytes.py tries those edges.
pub fn in_chunks(body: Size) -> Size { 21 * (body + 1) + 16_384 }

pub fn exchange(request: Size, reply: Size, is_new_connection: Bool) -> Size {
  in_packets(request + reply) + if is_new_connection { connecting + handshake } else { 0 }
}

// The most that a try can take, however it ends, unless its reply is past the limits.
pub fn at_most(claim_id: Str, label: Label, piece_size: Size) -> Size {
  exchange(request_head(claim_id, label) + piece_size, max_reply, true)
}

// The most that the next try may be reckoned to take.
pub fn budget(allowance: Size, spent: Size) -> Size { max(allowance - spent - overrun_room, 0) }

// A forecast assumes that no reply is longer than this, with its headers. It's 1 KiB, rounded up so
// that `margin` is exact.
pub const plain_reply = 1028

// How far the most that a try can take is above what it takes if all goes well.
const margin = in_packets(max_reply - plain_reply) + connecting + handshake

// Some tries, and what they take if all goes well: nothing is lost, the connection is open, and the
// replies are plain.
pub data Load { tries: Size = 0, bytes: Size = 0 }

pub fn one_try(request: Size) -> Load {
  Load { tries: 1, bytes: exchange(request, plain_reply, false) }
}

pub fn Load.plus(self, other: Load) -> Load {
  Load { tries: @tries + other.tries, bytes: @bytes + other.bytes }
}

// The least budget that lets all these tries be made. Each needs the most that it can take, and
// gives its margin back, except that the first keeps a handshake if it has to connect.
pub fn Load.budget_needed(self, is_connected: Bool) -> Int {
  if @tries == 0 { return 0 }
  @bytes + margin + if @tries > 1 and not is_connected { connecting + handshake } else { 0 }
}

pub spec fn Load.has_room_for(self, most: Int) -> Bool { @tries > 0 and most <= @bytes + margin }

// If a load fits a budget, its next try has its room, and after a plain reply the rest still fits.
pub proof fn the_rest_still_fits(request: Size, reply: Size, rest: Load, is_connected: Bool) {
  require reply <= 1024, request < 1 << 50, rest.tries < 1 << 50, rest.bytes < 1 << 50
  claim exchange(request, max_reply, true)
    <= one_try(request).plus(rest).budget_needed(is_connected)
  claim exchange(request, reply, not is_connected) + rest.budget_needed(true)
    <= one_try(request).plus(rest).budget_needed(is_connected)
}
