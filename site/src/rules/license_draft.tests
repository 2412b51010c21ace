import ./samples { license_for }

test "a license that's opened and saved again keeps its minimums, and each kind of cap" {
  caps: List<(Format, Hours)> = [(:webinar, 1.5), (:self_study, 0), (:teaching, 20)]
  license = license_for(40, [("Tax", 6), ("Ethics", 0.25)], caps)
  expect LicenseDraft.from_license(license).finish(Logbook()) == license
}
