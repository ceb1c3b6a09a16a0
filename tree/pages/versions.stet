// Reads a page from the present law or from an edition, and publishes editions.
// storage/editions.stet keeps their pages.

part of pages

// Which pages a reading is of: the latest, with the draft's changes, or an edition's, by its date.
pub type Version = present | edition(Int)

fn Pages.load(edit self, address: Address, version: Version) -> Page {
  claim if fails and version == :present { Pager.read failed _ }
  claim @is_unchanged_from(old self)
  claim if succeeds and @is_faithful() and version == :present {
    result.value == @pager.view().page(address)
  }

  :edition(date) = version else return @pager.read(address)
  source = editions.locate(edit @pager, address, date)
  page = @pager.read_committed(source)
  if source != address and not is_well_formed(address, page.value) {
    fail StorageError.damaged(source)
  }

  page
}

fn Pages.has_archive(edit self) -> Bool { @known_has_archive else @header().has_archive }

// Saves a commit, or the next reading as at a date, from reading the header again. Any version's
// header will do, since there's only an edition once there's an archive, which is never given up.
fn Pages.remember_archive(edit self, header: Header) { @known_has_archive = header.has_archive }

// The date of the last edition that's dated then or earlier.
pub fn Pages.latest_edition(edit self, up_to: Int = Int.max_value()) -> Int? {
  if @has_archive() { editions.latest(edit @pager, up_to) } else { none }
}

pub fn Pages.edition_dates(edit self) -> List<Int> {
  if @has_archive() { editions.dates(edit @pager) } else { [] }
}

// Has the next commit publish an edition.
pub fn Pages.publish(edit self, date: Int) {
  spec was = (old self).layout()
  claim @follows(old self)
  claim if succeeds and @is_faithful() and was.is_sound([]) { @layout().keeps_document_of(was, []) }

  if not @has_archive() {
    @pager.change(address_of(0), (edit bytes) => bytes.insert(header_size, archive_mark))
    spec marked = @layout()
    proof if @is_faithful() and was.is_sound([]) {
      layout.leaves_the_rest(was, marked, 0)
      layout.goes_by_rows(was, marked)
    }

    @known_has_archive = true
    archive.format(edit @pager)
    proof if marked.is_sound([]) { layout.goes_by_pages(marked, @layout()) }
  }

  @pending.date = date
}

fn Pages.put_new(edit self, address: Address, take page: Page) {
  @pager.put(address, page)
  @pending.note_added(address)
}
