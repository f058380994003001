// SHA-1 (RFC 3174), with which a leap list shows that it's whole. It's no defense against forgery.

const block_size = 64

pub type Digest = [u32; 5]

pub fn digest(message: [u8]) -> Digest {
  var padded = copy message
  padded.push(0x80)
  while padded.size % block_size != block_size - 8 { padded.push(0) }
  padded.put_be64(u64(message.size) * 8)

  var state: Digest = [0x6745_2301, 0xefcd_ab89, 0x98ba_dcfe, 0x1032_5476, 0xc3d2_e1f0]
  for n in 0..padded.size / block_size {
    state = add_block(state, padded[n * block_size..(n + 1) * block_size])
  }

  state
}

fn add_block(state: Digest, block: [u8]) -> Digest {
  require block.size == block_size

  var words = [u32(0); 80]
  for t in 0..16 { words[t] = block.load_be32(t * 4) }
  for t in 16..80 {
    words[t] = (words[t - 3] ^ words[t - 8] ^ words[t - 14] ^ words[t - 16]).rotate_left(1)
  }

  var a = state[0], b = state[1], c = state[2], d = state[3], e = state[4]
  for t, word in words {
    mixed = match t {
      0..=19 => ((b & c) | (~b & d)) +% 0x5a82_7999
      20..=39 => (b ^ c ^ d) +% 0x6ed9_eba1
      40..=59 => ((b & c) | (b & d) | (c & d)) +% 0x8f1b_bcdc
      else => (b ^ c ^ d) +% 0xca62_c1d6
    }

    next = a.rotate_left(5) +% mixed +% e +% word
    e = d
    d = c
    c = b.rotate_left(30)
    b = a
    a = next
  }

  [state[0] +% a, state[1] +% b, state[2] +% c, state[3] +% d, state[4] +% e]
}
