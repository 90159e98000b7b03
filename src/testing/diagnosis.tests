// Checks a screen without the command line, and describes its findings for a test to compare.
import ../findings { Finding, Kind }
import ../listed_names { ListedNames }
import ../lookup { Lookup }
import ./shop { shop_lookup }

// The reasons that are given for wording that's no message's English.
pub const hard_coded = "it matches no message, so it may be hard-coded"
pub const in_doubt = "it may belong to the clipped message beside it; if not, {hard_coded}"

// The same, as `reasons` describes them.
pub const untranslated = "untranslated: {hard_coded}"
pub const doubtful = "doubtful: {in_doubt}"

pub data Diagnosis { findings: List<Finding> }

// `names` is the text of a --values file.
pub fn diagnosed(screen: Str, lookup: Lookup = shop_lookup(), names: Str = "") -> Diagnosis {
  Diagnosis { findings: findings.diagnose(screen, lookup, ListedNames.new(names)) }
}

pub fn Diagnosis.kinds(self) -> List<Kind> { @findings.map(finding => finding.kind) }

pub fn Diagnosis.lines(self) -> List<Int> { @findings.map(finding => Int(finding.line)) }

pub fn Diagnosis.lines_and_kinds(self) -> List<(Int, Kind)> {
  @findings.map(finding => (Int(finding.line), finding.kind))
}

// Describes each finding as "KIND: REASON".
pub fn Diagnosis.reasons(self) -> List<Text> {
  @findings.map(finding => "{finding.kind.name}: {finding.reason}")
}

// Describes each finding as "LINE:COLUMN KIND QUOTE".
pub fn Diagnosis.quotes(self) -> List<Text> {
  @findings.map(finding => "{finding.line}:{finding.column} {finding.kind.name} {finding.quote}")
}

// How `reasons` describes the English of a message, or of several, as in "qa or service".
pub fn english_of(keys: Str) -> Text { "untranslated: it looks like the English of {keys}" }
