// Says what an entrant would save by cutting each item.
import ./archive
import ./codec
import ./cutting
import ./items { Item }
import ./ledger { Ledger }
import ./parser { Tree }
import ./report

pub type Kind = comments | declarations | unused

pub data Saving { item: Item, bytes: Int }

// The sizes are those of archives: as the source stands, and with all that's listed cut.
pub data Survey { listed: List<Saving>, qualifying: Size, size_now: Size, size_after: Size }

pub fn survey(source: [u8], only: Kind?, top: Size) -> Survey {
  // A source is turned away just if it won't parse, and with the parser's own error.
  claim if fails error { parser.parse(source) fails found and error == found }
  claim if succeeds { result.size_now == archive.packed_size(source) }
  claim if succeeds {
    every saving in result.listed {
      saving.bytes
        == result.size_now - archive.packed_size(cutting.without(source, saving.item.span))
    }
  }

  claim if succeeds and not result.listed.is_empty() {
    result.size_after == archive.packed_size(
      cutting.without_all(source, result.listed.map(saving => saving.item.span))
    )
  }

  claim if succeeds { result.listed.size == min(top, result.qualifying) }

  // It takes at most N + 3 runs of the encoder, where `pack` takes one of it and one of the
  // decoder.
  claim codec.encode.calls.size <= top + 3

  (chosen, qualifying) = choose(source, only, top)
  size_now = archive.packed_size(source)
  listed = chosen
    .map(item => Saving {
      item,
      bytes: size_now - size_when_cut(cutting.without(source, item.span)),
    })
    .sorted_by(saving => (-saving.bytes, saving.item.span.start))
  cuts = listed.map(saving => saving.item.span)
  size_after = if cuts.is_empty() {
    size_now
  } else {
    size_when_cut(cutting.without_all(source, cuts))
  }

  Survey { listed, qualifying, size_now, size_after }
}

// Returns the items to list, and how many qualify. Only packing again tells what an item saves, so
// the choice goes by what one run of the coder spends on each.
fn choose(source: [u8], only: Kind?, top: Size) -> (List<Item>, Size) {
  tree = parser.parse(source)
  var found = items_of_kind(tree, only)
  qualifying = found.size
  if qualifying > top {
    ledger = codec.encode(tree, Ledger.metered()).ledger
    found.sort_by(item => (-ledger.bits_between(item.span.start, item.span.end), item.span.start))
    found.truncate(top)
  }

  (found, qualifying)
}

fn items_of_kind(tree: Tree, only: Kind?) -> List<Item> {
  match only {
    none => items.comments(tree) + items.declarations(tree)
    some(:comments) => items.comments(tree)
    some(:declarations) => items.declarations(tree)
    some(:unused) => items.declarations(tree).filter(item => item.is_unused())
  }
}

fn size_when_cut(rest: [u8]) -> Size {
  archive.packed_size(rest) catch _ { panic("a cut leaves a source that parses") }
}

fn line_at(source: [u8], offset: Size) -> Int { 1 + source[..offset].count(byte => byte == '\n') }

fn against_limit(size: Size, limit: Size?) -> Text {
  match report.verdict(size, limit) {
    :no_limit => "{report.in_bytes(size)}."
    :fits(spare) => "{report.in_bytes(size)}, {spare.with_commas()} to spare."
    :too_large(excess) => "{report.in_bytes(size)}, {excess.with_commas()} over the limit."
  }
}

fn Survey.conclusion(self, limit: Size?) -> Text {
  now = "Now: {against_limit(@size_now, limit)}\n"
  if @listed.is_empty() { return now }

  counts = "{@listed.size.with_commas()} of {@qualifying.with_commas()}"
  "{now}With all that is listed cut ({counts}): {against_limit(@size_after, limit)}\n"
}

// A file's name needn't be UTF-8, so this returns bytes.
pub fn Survey.text(self, file_name: [u8], source: [u8], limit: Size?) -> List<u8> {
  // The last line says that there are bytes to spare just if its size is within a limit.
  claim result.ends_with(" to spare.\n")
    == (limit is some(allowed)
      and (if @listed.is_empty() { @size_now } else { @size_after }) <= allowed)

  var text = List<u8>()
  for saving in @listed {
    item = saving.item
    lines = "{line_at(source, item.span.start)}-{line_at(source, item.span.end)}"
    text.extend(file_name)
    text.extend(":{lines}: saves {saving.bytes.with_commas()}: {item.label(source)}\n")
  }

  text.extend(@conclusion(limit))
  text
}
