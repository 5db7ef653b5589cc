// Codes the two bytes that end each record. They're nearly always the same as the ones before.
import ./models { Symbols }
import ./range_coder { Decoder, Encoder, Odds }
import ./records

type Model {
  before: u16 = 0,
  has_changed: Odds = Odds(),
  high: Symbols<256> = Symbols.new(),
  low: Symbols<256> = Symbols.new(),
}

pub fn encode(triangles: [u8]) -> List<u8> {
  var encoder = Encoder(), model = Model {}
  for index in 0..records.count(triangles) {
    tag = records.load(triangles, index).tag
    encoder.bit(edit model.has_changed, tag != model.before)
    if tag == model.before { continue }
    model.high.write(edit encoder, tag >> 8)
    model.low.write(edit encoder, tag & 0xff)
    model.before = tag
  }

  encoder.finish()
}

pub type Reader { decoder: Decoder, model: Model = Model {} }

pub fn Reader.new(stream: [u8]) -> Reader { Reader { decoder: Decoder(stream) } }

pub inline fn Reader.next(edit self) -> u16 {
  if @decoder.bit(edit @model.has_changed) {
    high = @model.high.read(edit @decoder)
    @model.before = u16((high << 8) | @model.low.read(edit @decoder))
  }

  @model.before
}

pub fn Reader.finish(self) { @decoder.finish() }
