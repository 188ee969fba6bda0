// A drawing of a measure, in its own color.
import ../rules/entries { Color, Shape }

pub view Picture(shape: Shape, color: Color) {
  <svg class="picture" viewBox="0 0 80 80" aria-hidden="true" style.color={color.paint}>
    match shape {
      :bowl => {
        <path class="solid" d="M29 59v7h22v-7z"/>
        <path class="solid" d="M7 25c1 20 14 36 33 36s32-16 33-36z"/>
        <ellipse class="pale" cx="40" cy="25" rx="33" ry="8"/>
        <path
          class="glaze"
          d="M13 36q27 10 54 0M23 48q4-5 8.5 1.5q4-5 8.5 1q4.5-6 8.5-1q4.5-6.5 8.5-1.5"
        />
      }
      :cup => {
        <path d="M57 29c19-3 18 23-2 22"/>
        <path class="solid" d="M14 21l4 38c1 9 35 9 36 0l4-38z"/>
        <ellipse class="pale" cx="36" cy="21" rx="22" ry="6"/>
        <path class="glaze" d="M20 35q16 6 32 0M21 41q15 6 30 0"/>
      }
      :tin => {
        <path class="pale" d="M19 18v44c0 9 42 9 42 0V18z"/>
        <path class="solid" d="M19 28c4 7 38 7 42 0v25c-4 8-38 8-42 0z"/>
        <ellipse class="pale" cx="40" cy="18" rx="21" ry="6"/>
        <path class="glaze" d="M40 39c-8 9-4 14 0 14s8-5 0-14z"/>
      }
      :spoon => {
        <path class="solid" d="M6 47c2 11 10 15 22 15c19 0 24-16 46-41L40 48z"/>
        <path
          class="pale"
          d="M6 47c0-8 19-11 32-9c12-2 20-15 28-21c4-2 8 1 6 4C58 33 54 45 40 51c-12 5-34 4-34-4z"
        />
        <path d="M18 46q5-3 9 0t9-1"/>
      }
      :ladle => {
        <path class="solid" d="M47 48l11-36c2-7 13-6 14 1v5h-2c1-9-7-9-8-4L52 50z"/>
        <path class="solid" d="M9 50c1 27 42 27 43 0z"/>
        <ellipse class="pale" cx="30.5" cy="50" rx="21.5" ry="6"/>
        <path class="glaze" d="M18 60q4 5 11 5"/>
      }
      :handful => {
        <path
          class="leaf"
          d="M42 42C31 40 25 32 25 23c10 1 16 8 17 19zM44 42c-7-10-6-22 1-30c7 9 6 21-1 30zM46 42c2-11 9-17 19-17c-1 9-8 16-19 17z"
        />
        <path
          class="pale"
          d="M4 52c9-3 14-9 23-8l19 2c6 1 5 8 0 8h4l19-12c6-3 9 3 5 6L54 64c-8 6-24 2-33 2L9 71z"
        />
        <path d="M46 54H33"/>
      }
      :pinch => {
        <path
          class="pale"
          d="M72 10L54 14c-10-3-20-2-25 6l-9 20c-2 6 4 8 7 3l8-14c5-4 11 0 10 5c-2 4-10 6-16 9c-5 3-2 8 3 7l19-5c7-3 11-10 15-14l10-3z"
        />
        <path class="grains" d="M24 55v.1M20 62v.1M28 63v.1M15 71v.1M24 70v.1M33 71v.1"/>
      }
      :piece => {
        <path
          class="pale"
          d="M9 54c-2-8 6-12 14-13c-6-8-6-17 1-18s10 8 14 12c3-8 3-19 11-19s7 12 5 20c7-4 16-5 18 2s-9 12-16 15c-10 8-20 5-28 8S11 63 9 54z"
        />
        <path d="M24 48q3 4 2 8M38 43q4 5 3 10M44 26q4 2 7 1M60 40q3 3 3 6"/>
      }
    }
  </svg>
}
