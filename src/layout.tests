import ./examples { census_of, drawn, regions_of }

fn figures(districts: List<Int>, by: List<Dimension>) -> List<Text> {
  truth = census_of([([1, 2], [10, 20]), ([100], [0, 0, 0, 0, 0, 0, 0, 0, 200]), ([7], [])])
  regions = census.regions_with(districts, regions_of([[2], [1, 3]]))
  drawn(Layout { districts, by, threshold: 5, regions }.true_rows(truth))
}

expect figures([1, 2], [:district]) == ["33", "300", "333"]
expect figures([1, 2, 3], [:sex]) == ["110 230 340"]
expect figures([1, 2, 1], [:sex]) == ["103 230 333"]  // A district is only counted once.
expect figures([1, 2], [:district, :sex]) == ["3 30 33", "100 200 300", "103 230 333"]

expect figures([1, 2], [:district, :age_group])
  == ["11 22 0 0 0 0 0 0 0 33", "100 0 0 0 0 0 0 0 200 300", "111 22 0 0 0 0 0 0 200 333"]

expect figures([1], [:age_group, :sex]) == ["1 10 11 2 20 22 {"0 0 0 ".repeat(7)}3 30 33"]

expect figures([1, 2, 3], [:region]) == ["300", "40", "340"]
expect figures([1, 2, 3], [:region, :district]) == ["300", "300", "33", "7", "40", "340"]
