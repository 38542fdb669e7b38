// How the clouds stand in the player's way, which the page's advice goes by.
import ./cloud { is_shaded }
import ./migration { Migration }

// `is_patch_shaded` is about the middle of the patch.
pub data Outlook {
  is_wisp_gathering: Bool = false,
  is_patch_shaded: Bool = false,
  are_all_stranded_shaded: Bool = false,
}

// `aim` is where the player is holding the sun, if anywhere.
pub fn Outlook.of(journey: Migration, aim: Int?) -> Outlook {
  stranded = journey.birds.cranes.filter(bird => bird.activity is :stranded)
  Outlook {
    is_wisp_gathering: aim is some(x) and journey.is_gathering_cloud(x),
    is_patch_shaded: aim is some(x) and is_shaded(x, journey.clouds),
    are_all_stranded_shaded: not stranded.is_empty()
      and stranded.all(bird => is_shaded(bird.at.x, journey.clouds)),
  }
}
