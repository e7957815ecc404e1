// A small picture of a kind of clue, for a legend.
import ../rules/clue { Kind }
import ./colors

pub view Glyph(kind: Kind) {
  <svg class="clue-glyph" viewBox="0 0 30 30" aria-hidden="true" fill="none" stroke="currentColor">
    match kind {
      :count => {
        <path
          d="M1.5 1.5h27v27h-27zM10.5 1.5v27M19.5 1.5v27M1.5 10.5h27M1.5 19.5h27"
          opacity="0.5"
        />
        <path d="M1.5 1.5h18v9h-18zM19.5 19.5h9v9h-9z" fill="currentColor"/>
        <text x="15" y="18.2">"3"</text>
      }
      :runs => {
        <text x="15" y="11">"2 1"</text>
        <path d="M1 15.5h28v7h-28zM15 15.5v7M22 15.5v7" opacity="0.5"/>
        <path d="M1 15.5h14v7h-14zM22 15.5h7v7h-7z" fill="currentColor"/>
      }
      :link => {
        <path d="M1 8h28v14h-28zM15 8v14" opacity="0.5"/>
        <path d="M11 15h8" stroke={colors.link} stroke-width="4" stroke-linecap="round"/>
      }
      :dot => {
        <path d="M1 8h28v14h-28zM15 8v14" opacity="0.5"/>
        <circle cx="6" cy="17" r="2.5" fill={colors.ink}/>
        <circle cx="20" cy="17" r="2.5" fill={colors.paper}/>
      }
    }
  </svg>
}
