// The scenery behind the glass, with its horizon through (0, 0). A unit is about a degree.
pub view Street() {
  <rect x="-400" y="-400" width="800" height="400" fill="#b5defa"/>
  <g fill="#fff" opacity="0.8">
    <path d="M-44,-22a4,4 0 0 1 5,-5a6,6 0 0 1 11,0a4,4 0 0 1 5,5z"/>
    <path d="M48,-13a3,3 0 0 1 4,-4a5,5 0 0 1 9,0a3,3 0 0 1 4,4z"/>
  </g>
  <path d="M-120,0Q-60,-14 -14,0Q50,-10 120,0z" fill="#8fbfa6"/>
  <rect x="-400" y="0" width="800" height="400" fill="#a9c98b"/>
  <path d="M0,0L560,400L-900,400z" fill="#6b7480"/>
  <path d="M0,0L-160,400" stroke="#fff" stroke-width="0.6" stroke-dasharray="1 2 2 3 4 5 8 8"/>
  <path d="M13,6V-13H3" fill="none" stroke="#39424d" stroke-width="0.7"/>
  <rect x="1" y="-16" width="3.4" height="8.4" rx="0.8" fill="#39424d"/>
  <circle cx="2.7" cy="-14.3" r="1" fill="#ff5d4d"/>
  <circle cx="2.7" cy="-11.8" r="1" fill="#8a7a45"/>
  <circle cx="2.7" cy="-9.3" r="1" fill="#47755b"/>
  <circle cx="22" cy="1" r="1.1" fill="#39424d"/>
  <path
    d="M22,2.5v4l-1.4,4m1.4,-4l1.4,4M20.2,6l1.8,-3l1.8,3"
    fill="none"
    stroke="#39424d"
    stroke-linecap="round"
  />
}
