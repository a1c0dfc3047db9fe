a.cpp:9:8: error: cannot convert ‘std::map<std::basic_string<char>, std::vector<long int, std::allocator<long int> > >’ to ‘std::map<std::basic_string<char>, std::vector<int, std::allocator<int> > >’
    9 |   save(index);
      |        ^~~~~
