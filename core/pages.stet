// The memory for unsaved blocks: one page for each block of the allowance, allocated at the start.
import ./allowance { Blocks }

pub type Page = u32

pub type Pages { pub readonly block_size: Size, bytes: List<u8>, free: List<Page> }
  where block_size > 0

pub fn Pages.new(count: Blocks, block_size: Size) -> Pages {
  require block_size > 0

  claim result.free_count() == count

  Pages {
    block_size,
    bytes: List.filled(count * block_size, u8(0)),
    free: List.filled_by(count, at => Page(count - 1 - at)),
  }
}

pub fn Pages.free_count(self) -> Size { @free.size }

pub fn Pages.allocate(edit self) -> Page {
  proved require @free_count() > 0

  @free.pop() else panic("the allowance admits no more blocks than there are pages")
}

pub fn Pages.release(edit self, page: Page) { @free.push(page) }

pub fn Pages.contents(self, page: Page) -> edit [u8] {
  start = Int(page) * @block_size
  @bytes[start..start + @block_size]
}
