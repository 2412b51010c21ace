// Saving a license, deleting it and putting it back.
part of logbook

pub fn Logbook.save_license(edit self, license: License, seen: License? = none) {
  // Nothing that she hasn't seen is overwritten.
  claim every at, other in old @licenses { other == seen or identical(@licenses[at], other) }

  spec is_current = every other in old @licenses { other.id != license.id or other == seen }
  claim succeeds == (is_current and is_savable(license, old @licenses))
  claim if fails { identical(self, old self) }
  claim if succeeds {
    any saved in @licenses { is_respelled_license(saved, license) }
  }

  claim every at, saved in @licenses { at < (old @licenses).size or saved.id == license.id }

  claim every at, other in old @licenses {
    other.id == license.id or identical(@licenses[at], other)
  }

  claim identical(self, Logbook { ..old self, licenses: @licenses })

  if @licenses.any(other => other.id == license.id and seen != other) {
    fail out_of_date("license")
  }

  saved = @checked(license)
  if @licenses.find_where(other => other.id == license.id) is some(at) {
    @licenses[at] = saved
  } else {
    @licenses.push(saved)
  }
}

// The license with the log's spellings, if it passes the checks.
fn Logbook.checked(self, license: License) -> License {
  claim succeeds == is_savable(license, @licenses)
  claim if succeeds {
    is_respelled_license(result, license) and is_savable(result, @licenses)
  }

  claim if succeeds and spellings.agree(@licenses, @courses) {
    spellings.fits(result, @licenses, @courses)
      and (identical(result, license) or not spellings.fits(license, @licenses, @courses))
  }

  var known = Spellings.in_log(@licenses, @courses)
  saved = known.respell_license(license)
  proof spellings.respelling_alike_changes_nothing(saved, license)
  proof spellings.respelling_keeps_cycles_valid(saved, license)
  checks.check_save(saved, @licenses)
  saved
}

// Returns the license and its position, for Undo. Courses go on naming a deleted license that
// refused them, so that Undo brings all of it back.
pub fn Logbook.delete_license(edit self, id: Str) -> (License, Size)? {
  claim result?.0 == (old @licenses).first_where(license => license.id == id)
  claim identical(@licenses, (old @licenses).filter(license => license.id != id))
  claim if result is some((license, at)) and has_unique_ids(old self) {
    at < (old @licenses).size
      and identical(license, (old @licenses)[at])
      and identical(@licenses, (old @licenses).without(at))
  }

  claim identical(self, Logbook { ..old self, licenses: @licenses })

  at = try @licenses.find_where(license => license.id == id)
  deleted = copy @licenses[at]
  @licenses.retain(license => license.id != id)
  (deleted, at)
}

// A deleted license returns to its old position, so that the cards and the plan are as they were.
// It's refused if another tab has saved it meanwhile.
pub fn Logbook.put_license_back(edit self, license: License, at: Size) {
  spec is_gone = every other in old @licenses { other.id != license.id }
  claim succeeds == (is_gone and checks.is_valid_license(license, old @licenses))
  claim if succeeds {
    @licenses.size == (old @licenses).size + 1
      and is_respelled_license(@licenses[min(at, (old @licenses).size)], license)
  } else {
    identical(self, old self)
  }

  claim if succeeds
      and spellings.agree(old @licenses, @courses)
      and spellings.fits(license, old @licenses, @courses) {
    identical(@licenses[min(at, (old @licenses).size)], license)
  }

  claim every index, other in old @licenses {
    identical(@licenses[if succeeds and index >= at { index + 1 } else { index }], other)
  }

  claim identical(self, Logbook { ..old self, licenses: @licenses })

  if @licenses.any(other => other.id == license.id) { fail out_of_date("license") }
  @licenses.insert(min(at, @licenses.size), @checked(license))
}
