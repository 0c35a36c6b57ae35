// Why the conveyor writes each piece once, and in order.
part of transfer

spec fn are_loaded(conversion: Conversion, jobs: [Job], first: Int, content: [u8]) -> Bool {
  every at, job in jobs {
    job.number == first + at and conversion.has_source(job, content)
  }
}

spec fn are_drafted(conversion: Conversion, jobs: [Job], first: Int, content: [u8]) -> Bool {
  every at, job in jobs {
    job.number == first + at and conversion.has_drafted(job, content)
  }
}

spec fn Conveyor.has_carried(self, conversion: Conversion, content: [u8]) -> Bool {
  written = @started - @loaded.size - @drafted.size
  conversion.has_output(content, written, @log.written, @progress)
    and are_drafted(conversion, @drafted, written, content)
    and are_loaded(conversion, @loaded, written + @drafted.size, content)
}

spec fn Conveyor.is_right(self, conversion: Conversion) -> Bool {
  @loaded.size + @drafted.size <= @started <= conversion.piece_count() and every content: List<u8> {
    if @log.has_read(conversion, content) { @has_carried(conversion, content) }
  }
}

proof fn nothing_is_carried(conversion: Conversion) {
  claim Conveyor {}.is_right(conversion)

  prove every content: List<u8> { Conveyor {}.has_carried(conversion, content) }
}

proof fn all_is_carried(conveyor: Conveyor, conversion: Conversion) {
  require conveyor.is_right(conversion), conveyor.started == conversion.piece_count()
  require conveyor.loaded.size + conveyor.drafted.size == 0
  claim conveyor.log.is_right(conversion)

  prove every content: List<u8> {
    if conveyor.log.has_read(conversion, content) {
      conversion.gives(content, conveyor.log.written)
    }
  } by {
    all_is_output(conversion, content, conveyor.log.written, conveyor.progress)
  }
}
