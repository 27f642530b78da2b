@import "stet/look";

@palette { color: #d81b6f; gray: warm }

svg { stroke-linecap: round; stroke-linejoin: round }
