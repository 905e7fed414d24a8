// The lemma behind `suggest`.
part of fills

proof fn leaves_the_rest(stories: [Item], earlier: [List<Item>], fill: List<Item>) {
  claim stories.filter(story => is_free(story, earlier + [fill]))
    == stories.filter(story => is_free(story, earlier)).filter(story => not fill.has(story))
}
