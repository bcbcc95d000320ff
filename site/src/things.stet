// How the things that parties bring, mind and need are drawn.
import icons { Icon }
import ../../share/answers { Thing }
import ../../share/features { Feature }

pub view ThingIcon(thing: Thing) {
  match thing {
    :dog => <Icon name={icons.dog}/>
    :campfire => <Icon name={icons.flame_kindling}/>
    :early_start => <Icon name={icons.sunrise}/>
    :late_night => <Icon name={icons.moon_star}/>
    :children => <Icon name={icons.baby}/>
    :music => <Icon name={icons.music}/>
    :barbecue => <Icon name={icons.drumstick}/>
    :generator => <Icon name={icons.plug_zap}/>
  }
}

pub view FeatureIcon(feature: Feature) {
  match feature {
    :hook_up => <Icon name={icons.plug}/>
    :level_ground => <Icon name={icons.land_plot}/>
    :van_room => <Icon name={icons.caravan}/>
  }
}

pub view ThingList(things: [Thing], tone: Literal) {
  <dd class="row things">
    for thing in things {
      <span class="badge {tone}"><ThingIcon thing={thing}/>{thing.label}</span>
    }
    if things.is_empty() { <span class="badge">"Nothing"</span> }
  </dd>
}
