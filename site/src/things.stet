// How the things that parties bring and mind are drawn.
import icons { Icon }
import ../../share/answers { Thing }

pub view ThingIcon(thing: Thing) {
  match thing {
    :dog => <Icon name={icons.dog}/>
    :campfire => <Icon name={icons.flame_kindling}/>
    :early_start => <Icon name={icons.sunrise}/>
    :late_night => <Icon name={icons.moon_star}/>
    :children => <Icon name={icons.baby}/>
    :music => <Icon name={icons.music}/>
    :barbecue => <Icon name={icons.drumstick}/>
    :generator => <Icon name={icons.plug_zap}/>
  }
}
