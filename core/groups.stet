// The groups that writers are in: those that the settings list, and one more for all other writers.
import ./allowance { Blocks }
import ./config { Config, Weight }

pub data Group { number: Size, weight: Weight, credit: Blocks }

// The group of all other writers comes last.
pub fn count(config: Config) -> Size { config.groups.size + 1 }

// The group at this position in the settings, or with none, the group of all other writers.
pub fn find(config: Config, position: Size?) -> Group {
  number = position
    else return Group { number: config.groups.size, weight: 1, credit: config.small_save }
  listed = config.groups[number]
  Group { number, weight: listed.weight, credit: listed.credit }
}
