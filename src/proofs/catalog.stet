// The lemma that lets a claim recurse through funds.
part of catalog

pub proof fn Catalog.parts_come_first(self, id: Str) {
  claim if @find(id) is some(product) and product.contents is :fund(parts) {
    every part in parts.entry_list() { @rank(part.key) < @rank(id) }
  }
}
