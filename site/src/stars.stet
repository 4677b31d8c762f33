// Stars to read, and stars to choose from.
import editing { Draft }
import icons { Icon }
import ../../src/reviews { Opinion }

pub view Stars(count: Int) {
  <span class="stars" role="img" aria-label="{count} out of 5 stars">
    for star in 1..=5 {
      <span class="star" class.lit={star <= count}><Icon name={icons.star}/></span>
    }
  </span>
}

pub view StarPicker(edit opinion: Draft<Opinion>) {
  live chosen: Int = @opinion.stars.value() else 0

  <fieldset class="picker">
    <legend>"How did they do?"</legend>
    <div class="choices">
      for star in 1..=5 {
        <label class="star" class.lit={star <= @chosen}>
          <input
            type="radio"
            aria-label={star.with_noun("star", "stars")}
            value={star}
            checked={edit @opinion.stars}
          />
          <Icon name={icons.star}/>
        </label>
      }
      <span class="muted meaning">{meaning(@chosen)}</span>
    </div>
  </fieldset>
}

table meaning(stars: Int) -> Str {
  1    => "Avoid them"
  2    => "Disappointing"
  3    => "Did the job"
  4    => "Would hire again"
  5    => "Tell everyone"
  else => ""
}
