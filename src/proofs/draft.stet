// Why a draft's count is the sum of its bodies' counts: words never span lines, and headings add
// none.
part of draft

proof fn line_break_separates(before: [u8], after: [u8]) {
  claim counted_words(before + ['\n'] + after) == counted_words(before) + counted_words(after)
}

proof fn joined_lines(lines: [[u8]]) {
  require every line in lines { not line.has('\n') }

  claim counted_words(lines.join("\n")) == lines.sum(line => line_words(line))

  if lines.last() is some(last) { joined_lines(lines[..lines.size - 1]) }
}

proof fn joined_blocks(blocks: [[u8]]) {
  claim counted_words(blocks.join("\n\n") + "\n") == blocks.sum(block => counted_words(block))
  claim blocks.size == 0 or blocks.join("\n\n").starts_with(blocks[0])

  prove counted_words([]) == 0

  if blocks.size > 1 {
    earlier = blocks[..blocks.size - 1]
    joined_blocks(earlier)
    line_break_separates(earlier.join("\n\n") + "\n", blocks[blocks.size - 1])
  }
}

proof fn words_by_line(text: [u8]) {
  require is_utf8(text)
  decreases text.size

  claim words_in(text) == text.parts('\n').sum(line => words_in(line))

  end = text.find_or_end('\n')
  if end < text.size {
    words.gap_separates(text[..end], '\n', text[end + 1..])
    words_by_line(text[end + 1..])
  }
}

proof fn return_is_ignored(line: [u8]) {
  require is_utf8(line)

  claim line_words(line + ['\r']) == line_words(line)

  words.gap_separates(line, '\r', [])
}

// `lines` drops each line's CR, and the empty line at the end.
proof fn lines_agree(text: [u8]) {
  require is_utf8(text)
  decreases text.size

  claim text.line_list().sum(line => line_words(line)) == counted_words(text)

  end = text.find_or_end('\n')
  if end < text.size {
    lines_agree(text[end + 1..])
    if end > 0 and text[end - 1] == '\r' {
      prove text[..end] == text[..end - 1] + ['\r']
      return_is_ignored(text[..end - 1])
    }
  }
}

spec fn body_words(submissions: [Submission]) -> Int {
  submissions.sum(submission => words_in(submission.body))
}

proof fn words_by_group(submissions: [Submission]) {
  decreases submissions.size

  claim submissions.chunks_by(submission => submission.section).sum(group => body_words(group))
    == body_words(submissions)

  if submissions.chunks_by(submission => submission.section).first() is some(first) {
    words_by_group(submissions[first.size..])
  }
}

spec fn has_blocks(blocks: [Text], section_names: [Text], submissions: [Submission]) -> Bool {
  every submission in submissions {
    section_names.get(submission.section) is some(name)
      and (any block in blocks { block.bytes == section_heading(name) })
      and (any block in blocks { block.bytes == item_text(submission) })
  }
}

proof fn blocks_by_group(blocks: [Text], section_names: [Text], submissions: [Submission]) {
  require every group in submissions.chunks_by(submission => submission.section) {
    has_blocks(blocks, section_names, group)
  }

  decreases submissions.size

  claim has_blocks(blocks, section_names, submissions)

  if submissions.chunks_by(submission => submission.section).first() is some(first) {
    blocks_by_group(blocks, section_names, submissions[first.size..])
  }
}
