typedef union word {
    unsigned short half[3];
    unsigned whole;
} word_t;
struct message {
    char acknowledged_by_peer;
    word_t body;
    float weight;
};
