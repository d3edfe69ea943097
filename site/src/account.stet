// The account of a trip: its catch, its misses and its chart. The end screen shows one, and so does
// "See your best".
import ./chart { Chart }
import ./rules/record { Record }
import ./rules/reef { Reef }
import ./words

// `children` go below the catch.
pub view Account(
  heading: Str,
  waters: Reef,
  record: Record,
  children: view(),
  ghost_record: Record? = none,
) {
  <div class="backdrop">
    <section class="paper">
      <div class="account">
        <hgroup>
          // The focus isn't put on a button, since the player may still be pressing keys.
          <h1 tabindex="-1" autofocus>{heading}</h1>
          <p id="outline">"{waters.name}, {words.clock(record.length())} on the water"</p>
        </hgroup>
        <Catch record={record} stock={waters.pools.sum(pool => pool.fish.size)}/>
        <p id="misses">
          "{record.scared.size.with_noun("pool", "pools")} scared, {record.escapes} fish torn free"
        </p>
        children()
      </div>
      <Chart waters={waters} record={record} ghost_record={ghost_record}/>
    </section>
  </div>
}

view Catch(record: Record, stock: Int) {
  <p id="total">
    <strong>{words.kilograms(record.grams())}</strong>
    " {record.prizes.size} of {stock} fish"
  </p>
  if record.prizes.is_empty() {
    <p>
      "No fish today. Rest about 35 m upwind of a pool, and let out line until the lure skips in it."
    </p>
  }
  <ol id="landed">
    for i, one in record.prizes key i {
      <li>
        <b>"{i + 1}"</b>
        <span>{one.species.title}</span>
        <Needlefish grams={one.grams}/>
        <span>{words.kilograms(one.grams)}</span>
      </li>
    }
  </ol>
}

// A fish's length goes by the cube root of its weight.
view Needlefish(grams: Int) {
  <svg viewBox="0 0 100 16" aria-hidden="true" style.width="{F64(grams).cbrt() * 5.6}%">
    <path fill="#2c7f8a" d="M86,8 L99,1 L95,8 L100,15 Z M68,6 L74,1 L84,7 Z M68,10 L73,15 L83,9 Z"/>
    <path fill="#b4d2d6" d="M0,8 L20,6.5 Q50,0 90,8 Q50,16 20,9.5 Z"/>
    <path fill="#2c7f8a" d="M0,8 L20,6.5 Q50,0 90,8 Q50,6.5 0,8 Z"/>
    <circle cx="24" cy="8" r="1.2" fill="#15323f"/>
  </svg>
}
