// The figure for each thing that a headline can name.
import ../rules/words { Holder, Noun, Pair, Thing }
import ./beasts
import ./figure { Figure, moved, outlined }
import ./holders
import ./objects
import ./people
import ./sea_life

pub fn figure_of(thing: Thing) -> Figure {
  match thing {
    :noun(noun) => outlined(alone(noun))
    :pair(pair) => outlined(together(pair))
    :holder(holder) => holding(holder, [])
    :held_noun(noun, holder) => holding(holder, outlined(alone(noun)))
    :held_pair(pair, holder) => holding(holder, outlined(together(pair)))
  }
}

fn alone(noun: Noun) -> Figure {
  match noun {
    :apple => objects.apple()
    :bow => objects.bow()
    :butter => objects.butter()
    :cat => beasts.cat()
    :crab => sea_life.crab(:orange)
    :dragon => beasts.dragon()
    :fire => objects.fire()
    :fish => sea_life.fish(:orange, :red)
    :flower => objects.flower()
    :fly => beasts.fly()
    :horse => beasts.horse()
    :king => people.king()
    :lion => beasts.lion()
    :man => people.man()
    :penguin => sea_life.penguin()
    :pine => objects.pine()
    :rain => objects.rain()
    :sea => objects.sea()
    :shark => sea_life.shark(:slate)
    :shoe => objects.shoe()
    :snow => objects.snowflake()
    :spider => beasts.spider()
    :star => objects.star()
    :sun => objects.sun()
    :sword => objects.sword()
    :tiger => beasts.tiger()
  }
}

fn together(pair: Pair) -> Figure {
  match pair {
    :tiger_shark => sea_life.tiger_shark()
    :cat_fish => sea_life.catfish()
    :sword_fish => sea_life.swordfish()
    :star_fish => sea_life.starfish()
    :sea_horse => sea_life.seahorse()
    :sea_lion => sea_life.sea_lion()
    :dragon_fly => beasts.dragonfly()
    :butter_fly => beasts.butterfly()
    :fire_fly => beasts.firefly()
    :fire_man => people.fireman()
    :king_crab => sea_life.crab(:red) + moved(objects.crown(), 1.05, 0, 57)
    :king_penguin => sea_life.penguin() + moved(objects.crown(), 1, 0, 90)
    :spider_crab => sea_life.spider_crab()
    :sun_flower => objects.sunflower()
    :rain_bow => objects.rainbow()
    :snow_man => objects.snowman()
    :pine_apple => objects.pineapple()
    :horse_shoe => objects.horseshoe()
  }
}

fn holding(holder: Holder, contents: Figure) -> Figure {
  match holder {
    :tank => holders.tank(contents)
    :house => holders.house(contents)
    :boat => holders.boat(contents)
    :cake => holders.cake(contents)
    :hat => holders.hat(contents)
    :balloon => holders.balloon(contents)
    :truck => holders.truck(contents)
    :tree => holders.tree(contents)
  }
}
