main 4
main;load_config 6
main;load_config;parse_toml 38
main;load_config;parse_toml;malloc 12
main;load_config;read_file 3
main;load_config;read_file;sys_read 21
main;make_thumbnails 11
main;make_thumbnails;decode_jpeg 143
main;make_thumbnails;decode_jpeg;inverse_dct 388
main;make_thumbnails;decode_jpeg;malloc 14
main;make_thumbnails;decode_jpeg;read_huffman 251
main;make_thumbnails;encode_webp 174
main;make_thumbnails;encode_webp;predict_blocks 237
main;make_thumbnails;resize_image 692
main;make_thumbnails;resize_image;memcpy 46
main;render_page 37
main;render_page;apply_template 49
main;render_page;apply_template;eval_node 133
main;render_page;apply_template;eval_node;append_text 27
main;render_page;apply_template;eval_node;append_text;malloc 38
main;render_page;apply_template;eval_node;append_text;memcpy 143
main;render_page;apply_template;eval_node;call_partial 19
main;render_page;apply_template;eval_node;call_partial;eval_node 88
main;render_page;apply_template;eval_node;call_partial;eval_node;call_partial 8
main;render_page;apply_template;eval_node;call_partial;eval_node;call_partial;eval_node 42
main;render_page;apply_template;eval_node;call_partial;eval_node;call_partial;eval_node;format_date 76
main;render_page;apply_template;eval_node;call_partial;eval_node;lookup_variable 31
main;render_page;apply_template;eval_node;call_partial;eval_node;lookup_variable;hash_lookup 107
main;render_page;apply_template;eval_node;lookup_variable 46
main;render_page;apply_template;eval_node;lookup_variable;hash_lookup 158
main;render_page;minify_html 312
main;render_page;minify_html;memcpy 51
main;render_page;render_markdown 58
main;render_page;render_markdown;render_block 112
main;render_page;render_markdown;render_block;highlight_code 44
main;render_page;render_markdown;render_block;highlight_code;compile_regex 186
main;render_page;render_markdown;render_block;highlight_code;compile_regex;build_states 871
main;render_page;render_markdown;render_block;highlight_code;compile_regex;build_states;hash_insert 402
main;render_page;render_markdown;render_block;highlight_code;compile_regex;build_states;hash_insert;malloc 177
main;render_page;render_markdown;render_block;highlight_code;compile_regex;build_states;malloc 231
main;render_page;render_markdown;render_block;highlight_code;compile_regex;merge_states 1013
main;render_page;render_markdown;render_block;highlight_code;compile_regex;merge_states;hash_lookup 296
main;render_page;render_markdown;render_block;highlight_code;compile_regex;merge_states;memcpy 118
main;render_page;render_markdown;render_block;highlight_code;compile_regex;parse_pattern 344
main;render_page;render_markdown;render_block;highlight_code;compile_regex;parse_pattern;malloc 158
main;render_page;render_markdown;render_block;highlight_code;compile_regex;parse_pattern;parse_pattern 281
main;render_page;render_markdown;render_block;highlight_code;compile_regex;parse_pattern;parse_pattern;malloc 126
main;render_page;render_markdown;render_block;highlight_code;compile_regex;parse_pattern;parse_pattern;parse_pattern 193
main;render_page;render_markdown;render_block;highlight_code;compile_regex;parse_pattern;parse_pattern;parse_pattern;malloc 87
main;render_page;render_markdown;render_block;highlight_code;escape_html 89
main;render_page;render_markdown;render_block;highlight_code;escape_html;memcpy 71
main;render_page;render_markdown;render_block;highlight_code;match_tokens 523
main;render_page;render_markdown;render_block;highlight_code;match_tokens;hash_lookup 64
main;render_page;render_markdown;render_block;render_block 53
main;render_page;render_markdown;render_block;render_block;render_block 17
main;render_page;render_markdown;render_block;render_block;render_block;render_inline 28
main;render_page;render_markdown;render_block;render_block;render_inline 91
main;render_page;render_markdown;render_block;render_block;render_inline;escape_html 43
main;render_page;render_markdown;render_block;render_inline 203
main;render_page;render_markdown;render_block;render_inline;escape_html 122
main;render_page;render_markdown;render_block;render_inline;escape_html;memcpy 94
main;render_page;render_markdown;render_block;render_inline;render_inline 84
main;render_page;render_markdown;render_block;render_inline;render_inline;escape_html 36
main;render_page;render_markdown;render_block;render_inline;smart_quotes 67
main;render_page;render_markdown;split_blocks 174
main;render_page;render_markdown;split_blocks;malloc 59
main;scan_content 15
main;scan_content;parse_front_matter 41
main;scan_content;parse_front_matter;parse_date 29
main;scan_content;parse_front_matter;parse_toml 126
main;scan_content;parse_front_matter;parse_toml;malloc 48
main;scan_content;read_file 18
main;scan_content;read_file;check_utf8 97
main;scan_content;read_file;malloc 33
main;scan_content;read_file;sys_read 264
main;scan_content;walk_folder 22
main;scan_content;walk_folder;sys_stat 61
main;scan_content;walk_folder;walk_folder 31
main;scan_content;walk_folder;walk_folder;sys_stat 148
main;scan_content;walk_folder;walk_folder;walk_folder 12
main;scan_content;walk_folder;walk_folder;walk_folder;sys_stat 73
main;write_site 13
main;write_site;gzip 96
main;write_site;gzip;longest_match 421
main;write_site;gzip;memcpy 37
main;write_site;write_file 16
main;write_site;write_file;sys_fsync 104
main;write_site;write_file;sys_write 283
watch_thread 2
watch_thread;poll_changes 9
watch_thread;poll_changes;hash_lookup 17
watch_thread;poll_changes;sys_stat 84
