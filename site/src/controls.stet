// The controls for the tide, the words and the paints.
import icons { Icon }
import ./font_note { unknown_characters }
import ./paints { Paints }
import ./studio
import ./wading { highest_tide }
import ./words { Wording, Words, most_letters }

pub view TideSlider() {
  <div class="tide">
    <label for="tide"><Icon name={icons.waves}/>"Tide"</label>
    <small>"Low"</small>
    <input
      id="tide"
      type="range"
      min="0"
      max={highest_tide}
      aria-valuetext="{studio.tide} centimeters"
      value={studio.tide}
      on.input={studio.set_tide(value)}
    />
    <small>"High"</small>
    <strong id="tide-height">"{studio.tide} cm"</strong>
  </div>
}

pub view WordFields() {
  <section class="words">
    <h2>"Your words"</h2>
    <WordField
      label="Above"
      text={studio.words.above}
      on.write={studio.set_words(Words { ..studio.words, above: value })}
    />
    <WordField
      label="Name"
      text={studio.words.name}
      on.write={studio.set_words(Words { ..studio.words, name: value })}
    />
    <WordField
      label="Below"
      text={studio.words.below}
      on.write={studio.set_words(Words { ..studio.words, below: value })}
    />
    unknown = unknown_characters(studio.lines)
    if not unknown.is_empty() {
      <p class="hint" id="font-note">
        "Some words are set in a font, which may look a little different on another computer, "
        "because the brush doesn’t know:"

        // Each is isolated, or a run of Hebrew letters would be listed backward.
        for character in unknown { " " <bdi>{character}</bdi> }
      </p>
    }
  </section>
}

view WordField(label: Str, text: Str, on.write: Wording) {
  <label>
    {label}
    <input
      maxlength={most_letters}
      autocomplete="off"
      dir="auto"
      value={text}
      on.input={if Wording.of(value) is some(wording) { on.write(wording) }}
    />
  </label>
}

pub view PaintChoices() {
  <section>
    <h2>"Your paints"</h2>
    <div class="tiles" role="group" aria-label="Paints">
      for paints in Paints.all {
        <button aria-pressed={paints == studio.paints} on.click={studio.set_paints(paints)}>
          <svg viewBox="0 0 36 24" aria-hidden="true">
            <rect width="36" height="24" rx="5" fill={paints.ocean}/>
            <circle cx="13" cy="12" r="7" fill={paints.enamel(:sow)}/>
            <circle cx="24" cy="12" r="5.5" fill={paints.enamel(:yearling)}/>
          </svg>
          {paints.label}
        </button>
      }
    </div>
  </section>
}
