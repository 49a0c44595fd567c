// Messages that were crafted for a wire with a strong echo can pass for a refresh. That's forgery,
// and isn't detected, but it mustn't outlast the next real refresh.
import codec
import ../trellis { Event, FollowingReceiver, RefreshingSender, Sample }
import ../wire { Path, Wire }
import ./helpers { silence }

// Four messages of 218 bytes, whose echo fills the silence after each of their blocks.
const crafted = """
  d2dH5iDmm715F5RDcx2u01rFkfpDQJjhtW3grN3btaoCRBhqLhx9kUQrYdczKlxwN1Jpmpr3m7exulN3xX7M5/00SkLzmRYe
  UzMQr8G13y4sE8/qs9UaOLhb0pCPLkOAEijMqcze3Oiop8no2lcrmzABM1FH0Qfn4h7ABOqK1Uz38vpXwX4pwpzP63kZrEqf
  TSTfVZJCBGvJ6CB7Tbz0PgH1CwJUC2GXj1Hs/KEsuxWN6HFEiRB7ULoYOyw1xtTfH8hPK1aKqh+mY2rWNW5utXcav81N2jcn
  nCN4zTY4ou/OBkH+i8n1i5J/HajHlZFEbR96KGhDgAAhA1ej37UOkUTgXVwxmS+PDXjs6ykY37iTFtDw21ge2wEwK5U0AYUv
  Q1Y5ndqdN6k97068vTPYzPg5sADzBg/L2FeiuQaP5wW3it+FpzDyapsBEabZW5h3Jay7eTOLM2e7Qr7TBvtHCDZilFjDSQtN
  yEMppCyaMG29DGhikG22/0ybgZhs0P7njHFbQ8QMQTcBw9fCF8yqhOHR3x4YuVU2pZlaQqsAW225NuvizD8QrhLO3W1MNw7s
  8SZm4GuY2dtrh8tgHs6uSwf4AUBAa4NGQoakCyh9+En/knD0SyIpki8gs3wbU+iiB5mXTOOztmqe//niNxedyhbso4TYerXT
  FVR84UdYJh1vm+xH1bzqXQ0P4OLr7Ao4s/W0vpuTOc8mbo0n7jxiYRL1tTuYNd6U/lRcs9378Q5rdhBtzJ6AeTk8ztQtM7gN
  w9GoA1B4Vf2pFCDJpRUJVNEZ0hjYNSqmB4ig5aen9PidH7Unjo/sjcyBPiHpqjR4+o73aRbIw6BVtBvsNPd0PT7u9/UGQMcl
  0PBd5jVMG3mVFr4nUBaXDpDcUC4xb3E9M7kx+bC5nREVFucfJPiI7/wi8/lcLY756L29qVH54SP400krO25a/5ndXW9czwMG
  tnM12iAxXOJBRd3YntcmFjqtkgJKodsEwvbcYx+QpLut1TN1EXvHhL2e7U6IWb79qVf/oDyF7QghBnMSc5b1VqjrcpZU+jfp
  ZFAmepIOtDaYL337XGFugNBxLCnWWXgVsRrdE2c+GpZ09j/CF5M9b8QgWAzsJwTM8wihQbVZU7XB6768hjDPxkSRtPpf+jKC
  WmN/Pz+JI/g=
  """

const call: List<u8> = [1, 5, 2, 1]

// What's heard from block 1 on: the crafted messages, three empty blocks, a refresh and a call.
fn heard_late(echo: F64, seed: Int = 0) -> List<Sample> {
  var near = RefreshingSender(:qam256, interval: 8), stream = near.transmit()
  missed = stream.size
  bytes = codec.from_base64(crafted.replace("\n", "")) else panic("it's base64")
  for message in bytes.chunks(218) { near.send(message) }
  for _ in 1..8 { stream.append(near.transmit(max_blocks: 1)) }
  near.send(call)
  stream.append(near.transmit())

  var link = Wire([Path { gain: 0.5 }, Path { delay: 15, gain: echo }], noise: 0.005, seed: seed)
  copy link.carry(stream + silence(300))[missed..]
}

test "the next real refresh puts right a receiver that crafted messages have misled" {
  var far = FollowingReceiver()
  events = far.push(heard_late(echo: 0.4, seed: each(0..20)))
  expect far.rate == :qam256 and events.has(:damaged)
  expect events.filter(event => event is :message(_)) == [Event.message(call)]
}

test "crafted messages aren't taken for a refresh if the echo is weaker" {
  var far = FollowingReceiver()
  _ = far.push(heard_late(echo: 0.05 * F64(each(0..=7)), seed: each(0..5))[..7 * 273])
  expect far.line is none
}
