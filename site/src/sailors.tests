// Made-up eyes, and watches that are stood without the page, for other tests to use.
import random
import ./estimate { Side }
import ./stage { Cue, Flash, Stage }
import ./swing { Heading, Sea }
import ./watch { Watch }

// A sharp eye that sees the mast `lead` milliseconds further on than it is, and that needs a spark
// to be `bias` milliseconds to the right of that to call it level.
pub data Eye { lead: Int = 0, bias: Int = 0 }

pub fn Eye.judge(self, heading: Heading, offset: Int) -> Side {
  if offset > heading.sign * @lead + @bias { :right } else { :left }
}

// A blurred eye gets a spark that's `blur` milliseconds from its level right about three times in
// four, and presses the wrong button once in fifty.
pub fn Eye.judge_blurred(self, flash: Flash, blur: F64, edit rng: random.Rng) -> Side {
  beyond = F64(flash.offset() - flash.heading().sign * @lead - @bias)
  looks_right = rng.chance(1.0 / (1.0 + (-beyond / blur).exp()))
  if looks_right != rng.chance(0.02) { :right } else { :left }
}

pub fn first_flash(cue: Cue) -> Flash {
  var stage = Stage()
  for count in 1..1000 {
    if stage.advance(count * 20, cue, 0).flash() is some(flash) { return flash }
  }

  panic("no spark came")
}

pub fn stand_watch(sea: Sea, eye: Eye) -> Watch { eye.finish(Watch(sea)) }

pub fn Eye.finish(self, take stood: Watch) -> Watch {
  finish_watch(stood, (flash, _) => @judge(flash.heading(), flash.offset()))
}

// The judge is given each spark, and the watch so far.
pub fn finish_watch(take stood: Watch, judge: fn(Flash, Watch) -> Side) -> Watch {
  while stood.reading() is none {
    flash = first_flash(Cue { sea: stood.sea, aims: stood.aims() })
    said = judge(flash, stood)
    stood.record(flash, said)
  }

  stood
}
