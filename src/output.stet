// A buffer for one page of output, which is used again for later pages.

pub type Output { bytes: List<u8> = [] }

pub fn Output.new() -> Output { Output {} }
pub fn Output.clear(edit self) { @bytes.clear() }
pub fn Output.written(self) -> [u8] { @bytes }
pub fn Output.add(edit self, text: [u8]) { @bytes.extend(text) }
