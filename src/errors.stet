// The ways that a command can fail, other than by bad input or a failed file operation.
import ./catalog { Name, VersionNumber }
import ./chain { Damage }
import ./header { Flaw }

// Why a sound file can't do what was asked.
pub type Refusal =
  | missing(Name)
  | exists(Name)
  | missing_version(Name)
  | current_version(Name)
  | no_earlier_versions(Name)
  | deleted_with_versions(Name)

pub Refusal is Shown {
  fn text(self) -> LogLine {
    match self {
      :missing(name) => "there's no outline named {name}"
      :exists(name) => "there's already an outline named {name}"
      :missing_version(name) => "there's no such version of an outline named {name}"
      :current_version(name) => "the current version of {name} can't be forgotten"
      :no_earlier_versions(name) => "the outline {name} has no earlier versions"
      :deleted_with_versions(name) =>
        "the deleted outline {name} still has versions: forget them, or choose another name"
    }
  }
}

// What's wrong with a file.
pub type Damaged =
  | header
  | header_copy(Flaw)
  | cut_short
  | catalog(Damage)
  | catalog_copy
  | outline(Name, VersionNumber?, Damage)

pub Damaged is Shown {
  fn text(self) -> LogLine {
    match self {
      :header => "this isn't a template file, or its header is beyond repair"
      :header_copy(flaw) =>
        "one copy of the header is {flaw.description}, which the next change will repair"
      :cut_short => "the file has been cut short"
      :catalog(damage) => "the catalog is damaged: {damage}"
      :catalog_copy =>
        "one copy of the catalog is damaged, but the next change will repair the catalog"
      :outline(name, none, damage) => "the outline {name} is damaged: {damage}"
      :outline(name, some(number), damage) =>
        "version {number} of the outline {name} is damaged: {damage}"
    }
  }
}
