// The terms in which claims say what happens to a Backlog's blocks. None of this is compiled.
part of backlog

spec fn Backlog.marks_at(self, file: Int, index: Int) -> Marks {
  @segments.get(@slot(file, index) else -1)?.marks else Marks.new()
}

// Whether a block's newest contents are in no request.
pub spec fn Backlog.is_dirty(self, file: Int, block: Size) -> Bool {
  marks.has(@marks_at(file, block / width).dirty, block % width)
}

pub spec fn Backlog.is_flushing(self, file: Int, block: Size) -> Bool {
  marks.has(@marks_at(file, block / width).flushing, block % width)
}

pub spec fn Backlog.is_unsaved(self, file: Int, block: Size) -> Bool {
  @is_dirty(file, block) or @is_flushing(file, block)
}

// No block has stopped being dirty, and just the same ones are unsaved.
pub spec fn loses_nothing(before: Backlog, after: Backlog) -> Bool {
  every file: Int {
    every block: Size {
      (after.is_dirty(file, block) or not before.is_dirty(file, block))
        and after.is_unsaved(file, block) == before.is_unsaved(file, block)
    }
  }
}

// These three say what has happened to the run's first `count` blocks, and that no others changed.
pub spec fn is_written(before: Backlog, after: Backlog, run: Run, count: Int) -> Bool {
  every file: Int {
    every block: Size {
      spec is_in = run.has(count, file, block)
      after.is_dirty(file, block) == (before.is_dirty(file, block) or is_in)
        and after.is_flushing(file, block) == before.is_flushing(file, block)
    }
  }
}

pub spec fn is_started(before: Backlog, after: Backlog, run: Run, count: Int) -> Bool {
  every file: Int {
    every block: Size {
      spec is_in = run.has(count, file, block)
      after.is_dirty(file, block) == (before.is_dirty(file, block) and not is_in)
        and after.is_flushing(file, block) == (before.is_flushing(file, block) or is_in)
        and (before.is_dirty(file, block) or not is_in)
    }
  }
}

pub spec fn is_ended(
  before: Backlog,
  after: Backlog,
  run: Run,
  count: Int,
  is_saved: Bool,
) -> Bool {
  every file: Int {
    every block: Size {
      spec is_in = run.has(count, file, block)
      after.is_dirty(file, block) == (before.is_dirty(file, block) or (is_in and not is_saved))
        and after.is_flushing(file, block) == (before.is_flushing(file, block) and not is_in)
        and (before.is_flushing(file, block) or not is_in)
    }
  }
}

// No block has changed, unless it's in the file `except`.
pub spec fn same_blocks(before: Backlog, after: Backlog, except: Int?) -> Bool {
  every file: Int {
    every block: Size {
      file == except
        or (after.is_dirty(file, block) == before.is_dirty(file, block)
          and after.is_flushing(file, block) == before.is_flushing(file, block))
    }
  }
}

// A flush ends one piece at a time, and each piece starts where the last one stopped.
proof fn ended_further(
  first: Backlog,
  middle: Backlog,
  last: Backlog,
  run: Run,
  done: Int,
  part: Run,
  more: Int,
  is_saved: Bool,
) {
  require done >= 0, more >= 0, part.file == run.file, part.first == run.first + done
  require is_ended(first, middle, run, done, is_saved), is_ended(middle, last, part, more, is_saved)

  claim is_ended(first, last, run, done + more, is_saved)
}

spec fn only_changed(before: Backlog, after: Backlog, changed_file: Int, changed: Int) -> Bool {
  every file: Int {
    every index: Int {
      (file == changed_file and index == changed)
        or after.marks_at(file, index) == before.marks_at(file, index)
    }
  }
}

pub spec fn same_marks(before: Backlog, after: Backlog) -> Bool {
  every file: Int {
    every index: Int { after.marks_at(file, index) == before.marks_at(file, index) }
  }
}
