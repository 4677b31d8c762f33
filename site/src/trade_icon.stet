import icons { Icon }
import ../../share/trades { Trade }

pub view TradeIcon(trade: Trade) { <Icon name={drawing(trade)}/> }

table drawing(trade: Trade) -> icons.Drawing {
  :plumber      => icons.droplets
  :electrician  => icons.zap
  :painter      => icons.paint_roller
  :carpenter    => icons.hammer
  :roofer       => icons.house
  :heating      => icons.flame
  :gardener     => icons.sprout
  :cleaner      => icons.sparkles
  :handyperson  => icons.drill
  :appliances   => icons.washing_machine
  :locksmith    => icons.key_round
  :mason        => icons.brick_wall
  :pest_control => icons.bug
  :mover        => icons.truck
  :other        => icons.wrench
}
