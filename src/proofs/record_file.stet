part of record_file

proof fn sizes_add_up(parts: [Part]) {
  claim parts.sum(part => part.size())
    == entry_size * parts.sum(part => part.entries.size) + parts.flat_map(part => part.bytes).size
}
