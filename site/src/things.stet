// How the things that parties bring and mind are drawn.
import icons { Icon }
import ../../share/answers { Thing }

pub view ThingIcon(thing: Thing) {
  match thing {
    :dog => <Icon name={icons.dog}/>
    :campfire => <Icon name={icons.flame_kindling}/>
    :early_start => <Icon name={icons.sunrise}/>
    :late_night => <Icon name={icons.moon_star}/>
    :children => <Icon name={icons.baby}/>
    :music => <Icon name={icons.music}/>
    :barbecue => <Icon name={icons.drumstick}/>
    :generator => <Icon name={icons.plug_zap}/>
  }
}

pub view ThingList(things: [Thing], tone: Literal) {
  <dd class="row things">
    for thing in things {
      <span class="badge {tone}"><ThingIcon thing={thing}/>{thing.label}</span>
    }
    if things.is_empty() { <span class="badge">"Nothing"</span> }
  </dd>
}
